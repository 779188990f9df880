.records { padding-top: 6px; background: var(--background) }

/* A phone has no room for all the tabs in one row. */
.lists { flex-wrap: wrap; row-gap: 0 }

@media screen {
  .record { max-height: 24rem }
}
