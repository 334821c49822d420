/* On a phone, a long badge goes below its tune, so that the name and number aren't cut short. */
.list > li { flex-wrap: wrap; row-gap: 0.25rem }
.list > li > div { flex-basis: auto }
