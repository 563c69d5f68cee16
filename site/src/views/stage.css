.stage { grid-area: stage; display: flex; flex-direction: column; min-width: 0 }
.drawing { flex: 1; min-height: 0; position: relative; background: var(--dune) }
.segmented { position: absolute; top: 0.75rem; left: 0.75rem; box-shadow: 0 1px 6px #0003 }

@media (max-width: 1080px) {
  .drawing { flex: none; height: min(100vw, 62dvh) }
}
