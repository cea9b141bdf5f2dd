.bags, .spare ul {
  display: grid;
  grid-template-columns: repeat(auto-fill, minmax(min(15.5rem, 100%), 1fr));
  margin: 0;
  padding: 0;
  list-style: none;
}
.bags { gap: 1.2rem }
.spare ul { gap: 0.5rem }
.spare :global(.thing) { border-color: #d9c9b4 }
