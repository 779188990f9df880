.records { --background: var(--card); padding-top: 6px }

@media screen {
  .record { max-height: 24rem }
}
