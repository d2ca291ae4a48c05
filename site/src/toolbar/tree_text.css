textarea { height: 13rem; font: 0.85rem ui-monospace, monospace; word-break: break-all }
.remarks { min-height: 3em }
