.unreadable { margin-bottom: 0.75rem }
