.remarks { white-space: normal; overflow-wrap: break-word; }
time, button { white-space: nowrap; }
