.responses { margin-bottom: 1rem }
