.counts, .more { margin: 0 }
.more { font-size: 0.82rem; font-weight: 600; text-align: center }

@media print {
  .more { display: none }
}
