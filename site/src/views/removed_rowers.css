/* A refusal stays in sight, however long the list is. */
.danger { position: sticky; bottom: -1.5rem; padding-block: 0.5rem; background: var(--paper); }
