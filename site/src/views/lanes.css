svg { width: 100%; height: 2.6rem; border-bottom: 1px solid #ffffff12 }

.unlaid { fill: none }
.tender { fill: var(--tender) }
.hard { fill: var(--hard); opacity: 0.35 }
.frosted, .repairing { fill: var(--frosted) }
.frosted { opacity: 0.7 }
.laying { fill: var(--plan) }
