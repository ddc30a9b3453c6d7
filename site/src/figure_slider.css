input { grid-column: 1 / -1; width: 100% }
