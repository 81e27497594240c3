.tools {
  display: flex;
  flex-wrap: wrap;
  justify-content: space-between;
  gap: 0.4rem;
  padding: 0.4rem 0.5rem;
}
.adders { display: flex; flex-wrap: wrap; align-items: center }
.adders > span { padding-inline: 0.4rem; font-size: 0.8rem }
