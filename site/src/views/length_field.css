label { min-width: 0; gap: 0.15rem; font-size: 0.8125rem }
input { width: 100%; min-width: 0; font-variant-numeric: tabular-nums }
