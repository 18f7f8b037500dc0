.earlier { display: flex; flex-wrap: wrap; align-items: center; gap: .75rem }
.earlier p { flex: 1 1 16rem }
button { flex: none; height: 2.75rem }
