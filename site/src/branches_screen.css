article { display: flex; flex-direction: column }
.list:empty { display: none }
article > footer { justify-content: start; margin-top: auto }
