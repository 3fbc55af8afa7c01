.averages { display: flex; flex-wrap: wrap; align-items: center; gap: 1.25rem }
.averages h2 { margin: 0 1rem 0 0; font-size: 1.3rem }
.averages ul { display: grid; flex: 1 1 30rem; grid-template-columns: repeat(auto-fit, minmax(8.8rem, 1fr)); gap: 0.7rem 1.25rem }
.controls { align-items: end }
select { width: auto }
