ul { display: grid; gap: 5px; margin: 0; padding-left: 1.1rem }
li { margin: 0 }
