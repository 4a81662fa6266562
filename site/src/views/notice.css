.alert {
  display: flex;
  align-items: center;
  gap: 0.6rem;
  margin: 0.4rem 0 0;
  padding: 0.3rem 0.4rem 0.3rem 0.9rem;
  border: 1px solid var(--brass);
}

p { flex: 1; margin: 0; font-size: 1.08rem; }
