section { display: grid; gap: 8px; padding: 10px; border: 1px dashed var(--rule); border-radius: 10px }
form { display: grid; grid-template-columns: minmax(0, 1fr) auto; gap: 8px; margin: 0 }
select { width: 100% }
