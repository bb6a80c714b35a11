.title { width: 200px; }

@media (width < 640px) {
  .title { flex: 1 1 200px; }
}
