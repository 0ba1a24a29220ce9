.following {
  position: absolute;
  top: 3.6rem;
  left: 50%;
  translate: -50%;
  display: flex;
  padding: 0.1rem;
  border: 1px solid var(--kin);
  border-radius: 0.7rem;
  background: var(--glass);
}

button { color: var(--cream); }
