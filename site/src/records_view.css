.records { padding-top: 6px; background: var(--background) }

@media screen {
  .record { max-height: 24rem }
}
