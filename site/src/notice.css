.sky { position: absolute; inset: 0 0 auto; height: 36%; padding: 0.5rem; pointer-events: none }

/* If the sky has been scrolled away, a refusal still has to be seen. */
.refusal { height: 100% }

.toast {
  position: sticky;
  top: 0.5rem;
  width: fit-content;
  max-width: 100%;
  margin: 0 auto;
  padding: 0.4rem 0.8rem;
  border-radius: 12px;
  background: white;
  box-shadow: 0 2px 10px #4a234440;
  line-height: 1.3;
  pointer-events: none;
}
