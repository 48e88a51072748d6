.plan-tag { margin-right: 0.4rem }
.answer { margin: 0; font-size: 1.05rem; font-weight: 600 }
.reasons { margin: -0.5rem 0 0 }

ul { margin: -0.3rem 0 0; padding: 0 }

li {
  display: grid;
  grid-template-columns: 8.6rem 1fr auto;
  gap: 0.15rem 0.75rem;
  align-items: center;
  margin: 0;
  padding: 0.4rem 0;
  border-top: 1px solid var(--line);
  line-height: 1.3;
}

small { display: block; font-size: 0.75rem; color: var(--muted-foreground) }
.tally span { white-space: nowrap }
.price { text-align: right }
.purchase { grid-column: 1 / -1; text-align: right }

/* On a phone, "at least" goes above its amount, to leave room for the counts. */
@media (max-width: 30rem) {
  .price b { display: inline-block; width: min-content }
}
