.bars { display: grid; gap: 8px; margin: 0; padding: 0; list-style: none; font-size: .88rem }
li { display: grid; grid-template-columns: 22px 5.2rem 1fr 1.8rem; gap: 8px; align-items: center; margin: 0 }
b { text-align: right }

.track {
  padding-block: 5px;
  background:
    linear-gradient(#4b4032 0 0) 0 0 / 2px 100% no-repeat,
    linear-gradient(#f0e7d0 0 0) 0 50% / 100% 12px no-repeat;
}

.bar { height: 12px; border-radius: 0 4px 4px 0; transition: width .8s }
