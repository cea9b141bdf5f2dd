.notice {
  display: flex;
  flex-wrap: wrap;
  align-items: center;
  justify-content: space-between;
  gap: 0.4rem 1rem;
  margin: 0 0 1rem;
  padding: 0.45rem 0.5rem 0.45rem clamp(0.8rem, 2vw, 1.3rem);
  background: var(--notice);
  border-radius: 0.9rem;
}
@media print { .notice { display: none } }
