p { margin: 0 }

.draft {
  margin: 0;
  padding: 0;
  list-style: none;
}

li {
  display: flex;
  align-items: center;
  gap: 0.55rem;
  height: 1.85rem;
  margin: 0;
}

li span { flex: 1 }

li b {
  width: 1.7rem;
  border: 2px solid #b83040;
  border-radius: 0.1rem 0.1rem 50% 50%;
  background: white;
  color: #9c2230;
  font-size: 0.9rem;
  line-height: 1.35rem;
  text-align: center;
}

.blank { color: var(--mist) }
.blank b { border: 2px dotted var(--mist); background: none; color: inherit }
