.reply { display: flex; align-items: start; gap: 0.6rem; }
.reply .portrait { width: 3.4rem; height: 3.4rem; }

.speech.yours {
  margin-inline-start: 2.5rem;
  border-radius: 1rem 1rem 0.2rem 1rem;
  background: #6b4025;
  color: #fff6e6;
}

.witnesses { display: grid; gap: 0.5rem; margin: 0; padding: 0; list-style: none; }
.witnesses li { display: flex; align-items: start; gap: 0.6rem; animation: arrive 0.4s; }
.witnesses .portrait { width: 2.4rem; height: 2.4rem; }
.sign { font-size: 0.88rem; line-height: 1.3; }
