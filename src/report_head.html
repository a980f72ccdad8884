<!doctype html>
<html lang="en">
<meta charset="utf-8">
<meta name="viewport" content="width=device-width, initial-scale=1">
<title>Same Drawing, Fair Mark</title>
<style>
  body { font: 15px/1.4 system-ui, sans-serif; color: #1f2933; background: #f7f6f2; margin: 2rem; }
  h2 { margin: 2rem 0 0.75rem; }
  section { display: flex; flex-wrap: wrap; gap: 1rem; }
  article { width: 260px; padding: 0.75rem; background: white; border: 1px solid #d9d7cf;
    border-radius: 8px; overflow-wrap: anywhere; break-inside: avoid; }
  article h3, article p { margin: 0 0 0.4rem; }
  h3 small { font-weight: normal; color: #616e7c; }
  ul { margin: 0.25rem 0; padding-left: 1.2rem; }
  pre { white-space: pre-wrap; margin: 0.25rem 0; }
  path { fill: none; stroke-linecap: round; }
  .grid { stroke: #e4e7eb; }
  .drawn { stroke: #1f2933; stroke-width: 2.5; }
  .extra { stroke: #e8590c; stroke-width: 7; }
  .missing { stroke: #1c6fd6; stroke-width: 4; stroke-dasharray: 4 8; }
  .start { fill: white; stroke: #1f2933; stroke-width: 1.5; }
  .key svg { width: 40px; height: 14px; vertical-align: middle; }
  .key span { margin-right: 1rem; white-space: nowrap; }
</style>
<h1>Same Drawing, Fair Mark</h1>
<p class="key">
  <span><svg><path class="drawn" d="M6 7H34"/></svg> drawn</span>
  <span><svg><path class="missing" d="M6 7H35"/></svg> missing</span>
  <span><svg><path class="extra" d="M6 7H34"/></svg> extra</span>
  <span><svg><circle class="start" r="5" cx="30" cy="7"/></svg> the pen's start, (0, 0)</span>
</p>
