<svg xmlns="http://www.w3.org/2000/svg" viewBox="0 0 32 32" fill="none" stroke="#b8400f" stroke-width="2.4" stroke-linecap="round" stroke-linejoin="round">
  <path fill="#f3cdb0" d="M9 28Q7 25 7.5 22Q4 20 2 13L5 12Q6 16 9 17Q12 12 18 12Q29 13 29 23Q29 26 27 28Z"/>
  <path d="M11 14Q10 3 18 3Q26 3 25 14M18 12V9M13 17Q18 19 23 17"/>
</svg>
