svg { height: 100%; max-width: 100%; }
