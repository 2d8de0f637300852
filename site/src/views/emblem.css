.emblem { width: 22px; height: 22px; flex: none }
