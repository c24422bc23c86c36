.practice {
  position: sticky; z-index: 2; top: .4rem;
  display: flex; flex-wrap: wrap; align-items: center; justify-content: space-between; gap: .3rem 1rem;
  margin-bottom: 1rem; padding: .5rem .5rem .5rem 1.1rem; border-radius: 14px;
  background: #26304d; color: #fff; box-shadow: 0 2px 10px #0003;
}
p { margin: 0 }
div { display: flex; gap: .35rem }
button { background: #ffffff24; color: #fff }
button:hover:enabled { background: #ffffff40 }

@media (max-width: 40rem) {
  .practice { padding: .4rem .5rem .5rem }
  div { flex: 1 0 100% }
  button { flex: auto; padding-inline: .5rem; font-size: .875rem }
}
