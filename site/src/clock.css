.pause { min-width: 6.5rem }

@media (max-width: 28rem) {
  .pause { min-width: 4.75rem }
}
