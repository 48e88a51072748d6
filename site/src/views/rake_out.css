.counts, .more { margin: 0 }
.more { font-size: 0.82rem; font-weight: 600; text-align: center }

/* Up to this width the table draws each row as a card. These close a card up to two lines. */
@media screen and (width <= 768px) {
  .rake-out :global(tr:has(.plan-tag)) { display: grid; grid-template-columns: 3.8rem repeat(3, 1fr); gap: 0.2rem 0.5rem }
  .rake-out :global(tr:has(.plan-tag) td) { display: block; grid-column: auto; padding: 0; text-align: start }
  .rake-out :global(tr:has(.plan-tag) td:first-child) { grid-area: 1 / 1 / span 2; align-self: start }
  .rake-out :global(td::before) { display: block; float: none; width: auto; margin: 0; font-size: 0.75rem }
  .rake-out :global(tr::before), .rake-out :global(tr::after) { display: none }
}

@media print {
  .more { display: none }
}
