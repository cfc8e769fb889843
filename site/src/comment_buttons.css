.buttons { display: flex }
