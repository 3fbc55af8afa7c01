.wording { padding-block: 0.35rem; overflow-wrap: anywhere }
.wording small { display: block; font-weight: 400 }
.amount { display: inline-flex; align-items: center; gap: 0.3rem; font-weight: 600 }
.amount input { width: 3.8rem; color: inherit; text-align: end }
.buttons { display: inline-flex }
.buttons button { margin: 0 }
