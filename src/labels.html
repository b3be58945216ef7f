<style>
  body { margin: 8mm; font: 10pt/1.3 sans-serif; }
  section + section { break-before: page; }
  h1 { margin: 4mm 0 2mm; font-size: 12pt; }
  .label {
    display: inline-block; vertical-align: top; box-sizing: border-box; break-inside: avoid;
    width: 82mm; min-height: 32mm; margin: 0 2mm 2mm 0; padding: 3mm;
    border: 1px dashed #555; overflow-wrap: anywhere;
  }
  .delivery { border: 2px solid; }
  .label p { margin: 0; }
  .label h2 { margin: 1mm 0; font-size: 17pt; }
  @media print { body { margin: 0; } }
</style>
