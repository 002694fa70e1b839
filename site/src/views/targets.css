.target {
  position: absolute;
  min-width: 0;
  min-height: 0;
  padding: 0;
  translate: -50% -50%;
  border: 2px dashed transparent;
  border-radius: 14px;
  background: none;
  cursor: default;
  transition: background 0.12s;
}

.movable { cursor: grab; touch-action: none }
.movable:hover { background: #fff2 }
.inviting { border-color: white; background: #fff3; cursor: pointer }
.inviting:hover, .inviting.aimed, .movable.aimed { background: #fff9 }
.held, .held:hover { border: 4px solid var(--marigold); background: #fff5 }
.target:focus-visible { outline: 3px solid var(--ink); outline-offset: 0 }
