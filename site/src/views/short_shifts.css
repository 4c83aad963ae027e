h4 { margin: 0.5rem 0 -0.5rem; font: 600 1.2rem/1.2 var(--font-heading) }
p { margin: 0 }
.short-shifts { max-width: 28rem }

@media screen {
  .short-shifts { max-height: 60vh }
}
