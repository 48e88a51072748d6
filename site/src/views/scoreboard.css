.scoreboard { display: none; padding-block: 0.6rem; font-size: 0.75rem }

p { display: flex; flex-wrap: wrap; justify-content: space-between; margin: 0 }
b { color: var(--plan); font-weight: 600 }

/* The settings only stay in sight when they have a column of their own. */
@media (min-width: 1000px) {
  .scoreboard { display: block; position: sticky; bottom: 0 }
}
