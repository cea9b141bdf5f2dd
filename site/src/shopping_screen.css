.what { display: flex; flex-wrap: wrap; align-items: center; gap: 0.1rem 0.6rem; padding-block: 0.25rem }
.what small { flex-basis: 100% }
.total { display: flex; justify-content: space-between; align-items: baseline; font-size: 1.15rem }
.total b { font-size: 1.6rem }
