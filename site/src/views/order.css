.order { padding: 14px 18px }
.home { display: grid; justify-items: start }
.day { white-space: nowrap }
.after, .outlook, .home small { white-space: normal }
