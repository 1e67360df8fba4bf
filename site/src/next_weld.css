.next-welds {
  display: flex;
  flex-wrap: wrap;
  gap: 1.5rem 3rem;
  padding: clamp(1.25rem, 3vw, 2rem);
  border: 1px solid #fff2;
  border-radius: calc(var(--radius) * 1.5);
  background: radial-gradient(circle at 100% 0, #ff8a3d38, transparent 45%), var(--steel);
  color: var(--foreground);
  print-color-adjust: exact;
}
.next-welds :is(p, h2, ol, li) { margin: 0 }
.first { display: grid; flex: 3 1 24rem; gap: .5rem; justify-items: start }
.later { display: grid; flex: 1 1 16rem; gap: .5rem; align-content: start }
.later ol { display: grid; gap: .6rem; padding: 0; list-style: none }
.later small { display: block; color: #c3ccd6 }
.eyebrow { color: var(--ember); font-size: .78rem; font-weight: 650; letter-spacing: .06em; text-transform: uppercase }
h2 { font-size: clamp(1.3rem, 2.6vw, 1.85rem); line-height: 1.2 }
.deadline { font-size: 1.1rem }
.tip { color: #c3ccd6 }
.tip b { color: var(--foreground) }
.button { margin-top: .5rem; background: var(--ember); color: #1c1005 }
