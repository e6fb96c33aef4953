.try-buttons { display: flex; flex-wrap: wrap; gap: 0.3rem }
.try-buttons button { flex: auto; padding-inline: 0.4rem }
