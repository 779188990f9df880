.records { padding-top: 6px }

@media screen {
  .record { max-height: 24rem }
}
