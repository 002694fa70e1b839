@media (prefers-reduced-motion: no-preference) {
  .duck { animation: paddle 5s ease-in-out infinite alternate }
}

@keyframes paddle { to { transform: translate(-14px, 3px) } }
