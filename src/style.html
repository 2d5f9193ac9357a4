<style>
  body { max-width: 62rem; margin: 2rem auto; padding: 0 1rem; background: #faf6ee; color: #2b2620;
         font: 1.3rem/1.5 Georgia, serif; }
  section { margin-top: 3rem; border-top: 2px solid #cbbfa8; }
  small, .note { color: #5f5545; font-size: 1rem; font-weight: normal; }
  .photos { display: grid; grid-template-columns: repeat(auto-fill, minmax(17rem, 1fr));
            gap: 1.5rem; align-items: start; }
  figure { margin: 0; padding: 1rem; background: white; border: 1px solid #cbbfa8; }
  figure img { display: block; width: 100%; }
  figure p { margin: 0.5rem 0 0; }
  .wording { white-space: pre-wrap; overflow-wrap: anywhere; }
  .question { margin: 1.5rem 0; padding: 0.1rem 1rem; background: #fff1c2;
              border-left: 6px solid #b9770e; }
  figure, .question { break-inside: avoid; }
  :target { outline: 3px solid #b9770e; }
  @media print { section + section { break-before: page; } }
</style>
