time, button { white-space: nowrap; }
