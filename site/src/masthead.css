header { display: flex; align-items: center; gap: 6px }

h1 {
  display: flex;
  align-items: center;
  gap: 10px;
  flex: none;
  margin: 0 auto 0 0;
  font-size: 1.6rem;
  font-weight: 600;
  white-space: nowrap;
}

h1 img { width: 1.2em; height: 1.2em }

#chooser { flex: 0 1 auto; min-width: 0; height: auto; white-space: nowrap }
.level { color: #cdbfae }

@media (max-width: 560px), (max-height: 480px) {
  h1 { gap: 6px; font-size: 1.15rem }
}

@media (max-width: 680px) {
  header { gap: 2px; --long-name-size: 0.72rem }
  #chooser { margin-inline-start: 4px; line-height: 1 }
  .level, #help span { display: none }
  #help { padding-inline: 8px }
}

@media (max-width: 370px) {
  h1 img { display: none }
  h1 { font-size: 1rem }
}
