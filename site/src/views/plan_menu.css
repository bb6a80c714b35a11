.title { width: 200px; }
.question { width: 500px; overflow-wrap: anywhere; }

@media (width < 640px) {
  .title { flex: 1 1 200px; }
}
