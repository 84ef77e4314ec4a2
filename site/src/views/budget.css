.budget { display: flex; flex-wrap: wrap; align-items: center; justify-content: space-between; gap: .5rem; }
.budget label { font-size: .85rem; }
.amount { display: flex; align-items: center; gap: .4rem; white-space: nowrap; }
.amount input { width: 6.8rem; }
