.rehearsal { position: relative; margin: 0; container-type: inline-size; box-shadow: 0 3px 10px #0007; }

.rehearsal span {
  position: absolute;
  top: 0.6%;
  width: 22cqw;
  translate: -50%;
  border-radius: 2px;
  background: var(--parchment);
  color: var(--ink);
  font-size: 6cqw;
  font-weight: 700;
  line-height: 1.3;
  text-align: center;
}

.story { margin: 0; padding-inline-start: 1.4rem; font-style: italic; }
.story li { margin: 0; }
