.water { width: 5.6rem; height: 5.6rem; border-radius: 50%; background: radial-gradient(#1f7479, #0f4350) }
.water img { width: 100%; height: 100% }
