.toolbar { display: flex; flex-wrap: wrap; justify-content: center; gap: 0 0.25rem }
