.scoreboard { grid-column: 1 / -1; position: sticky; bottom: 0; padding-block: 0.6rem; font-size: 0.75rem }

p { display: flex; flex-wrap: wrap; justify-content: space-between; margin: 0 }
b { font-weight: 600 }
