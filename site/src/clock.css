.pause { min-width: 6.5rem }
