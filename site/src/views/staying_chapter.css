header { justify-content: space-between; }
.segmented button[aria-pressed="true"] { background: var(--primary); color: var(--deep); }

.comparing { display: grid; grid-template-columns: minmax(0, 1fr) 17rem; gap: 1.5rem 2rem; }

@media (max-width: 900px) {
  .comparing { grid-template-columns: minmax(0, 1fr); }
}
