.hint-fields { display: flex; flex: 1; flex-wrap: wrap; align-items: start; gap: .5rem 1rem; min-width: 0; padding-block: .4rem }
.words { flex: 1 1 18rem; min-width: 0 }
.price { width: 8rem }
.last { justify-content: center; width: 5.5rem; margin-top: 1.7rem }
.badge.last { margin-top: 2rem }
.add { align-self: start; justify-self: start }
