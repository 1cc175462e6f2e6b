.strip {
  position: sticky;
  top: 3.25rem;
  z-index: 1;
  display: flex;
  align-items: center;
  justify-content: space-between;
  gap: 0.75rem;
  min-height: 3.75rem;
  padding: 0.375rem 0.75rem;
  background: #f2f2f2;
  font-size: 1rem;
  font-weight: 600;
  line-height: 1.3;
}

.strip.answered { background: #ffe94a }
.strip button { flex: none; background: #fff }
