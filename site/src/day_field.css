label { flex: none }
