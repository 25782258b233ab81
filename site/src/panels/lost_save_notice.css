.lost-save {
  grid-area: notice;
  display: grid;
  grid-template: "words close" "download close" / 1fr auto;
  place-items: start;
  gap: 0.4rem;
  padding: 0.6rem 0.6rem 0.7rem 1.1rem;
  outline: none;
  background: #f8dcc4;
  box-shadow: inset 4px 0 #a02c1c;
}

p { grid-area: words; margin: 0; font-weight: 600; line-height: 1.3; }
.icon { grid-area: close; }
