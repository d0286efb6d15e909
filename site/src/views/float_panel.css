.opener input { flex: 1; width: 6rem }
.opener button { min-width: 7.5rem }
