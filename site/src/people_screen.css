.list small { white-space: normal }

@media (width < 48rem) {
  .list li > div { flex-basis: 100% }
}
