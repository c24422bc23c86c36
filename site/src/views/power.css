.parts { display: grid; grid-template-columns: repeat(2, minmax(0, 1fr)); gap: 1rem }
.parts section { align-content: start }
dl { display: grid; grid-template-columns: 1fr auto; gap: .3rem 0; margin: 0 }
dt, dd { margin: 0; font-size: 1rem; font-weight: 400; color: inherit }
dd { padding-inline-start: 1rem; text-align: end }
.total { padding-top: .4rem; border-top: 1px solid var(--border); font-weight: 650 }

@media (max-width: 50rem) {
  .parts { grid-template-columns: minmax(0, 1fr) }
}
